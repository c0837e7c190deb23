// Plays the page at random, beside a plain model of the README's rules. Round's claims can't say
// that a button, a key or a timer calls the right method, so this does.
import test_tabs { BrowserTab, css, wait }
import ./learner { gap, is_gone, is_in_full_view, key_in, open_lesson, read_answer, small_gaps }

with test_tabs

data Speed { label: Text, saved: Text, seconds: Int }

const paces: List<Speed> = [
  Speed { label: "Slowly", saved: `"slowly"`, seconds: 40 },
  Speed { label: "Quickly", saved: `"quickly"`, seconds: 10 },
  Speed { label: "At once", saved: `"at_once"`, seconds: 1 },
]

type GapIndex = Int where 0 <= it < 5
type PaceIndex = Int where 0 <= it < 3

type Step =
  | press(GapIndex)
  | clear(GapIndex)
  | cross_the_rest
  | undo
  | look_again
  | start_over(agrees: Bool)
  | set_pace(pace: PaceIndex, is_in_another_tab: Bool)
  | pause
  | reload
  | hand_in

type Steps = List<Step> where it.size <= 16

data Model {
  states: List<Text> = List.filled(5, "open"),
  earlier: List<List<Text>> = [],
  pace: PaceIndex = 0,

  // How long the fade has still to run, which is none until it starts.
  seconds_left: Int? = none,
  fade_pace: PaceIndex = 0,
  can_earn_flower: Bool = true,
}

fn Model.change_to(edit self, take states: List<Text>) {
  if states == @states { return }
  @earlier.push(replace(edit @states, states))
  if @seconds_left is not none { return }
  @seconds_left = paces[@pace].seconds
  @fade_pace = @pace
}

fn Model.set(edit self, index: GapIndex, state: Str) {
  var states = copy @states
  states[index] = state
  @change_to(states)
}

fn Model.has_choices(self) -> Bool { @states.any(state => state != "open") }

fn Model.look(edit self) {
  if @seconds_left.take() is not none { @can_earn_flower = false }
}

// Fills the gaps that are open rightly, and hands the kolam in. If it's wrong, this looks at the
// answer and goes back to mend it. If it's right, this goes on to another pattern.
fn fill_and_hand_in(tab: BrowserTab, edit model: Model, answer: Map<(Int, Int), Text>) -> Bool {
  right_states = answer.values()
  var open_gaps = Set<(Int, Int)>()
  for i, place in small_gaps {
    if model.states[i] != "open" { continue }
    open_gaps.add(place)
    model.states[i] = right_states[i]
  }

  key_in(tab, answer.filter((place, _) => open_gaps.has(place)))
  learner.hand_in(tab)
  is_right = model.states == right_states
  expect tab.is_visible("The kolam is complete.") == is_right
  expect (tab.count(css(".praise")) == 1) == (is_right and model.can_earn_flower)
  tab.click("The answer")
  tab.click(if is_right { "New pattern" } else { "Mend it" })

  var next = Model { pace: model.pace, can_earn_flower: is_right }
  for i, state in model.states {
    if not is_right and state == right_states[i] { next.states[i] = state }
  }

  model = next
  is_right
}

fn expect_paces(tab: BrowserTab, model: Model) {
  expect tab.texts(css(".fading [aria-pressed=true]")) == [paces[model.pace].label]
  is_mid_fade = (model.seconds_left else 0) > 0
  expect tab.is_visible("The new pace starts with the next fade.")
    == (is_mid_fade and model.fade_pace != model.pace)
}

fn play(steps: [Step]) {
  tab = open_lesson(2)
  var model = Model {}, answer = read_answer(tab, :half_turn, small_gaps), has_flower = false
  for step in steps {
    match step {
      :press(i) => {
        tab.click(gap(small_gaps[i].0, small_gaps[i].1))
        model.set(i, if model.states[i] == "cross" { "turn" } else { "cross" })
      }
      :clear(i) => {
        tab.press_in(gap(small_gaps[i].0, small_gaps[i].1), "backspace")
        model.set(i, "open")
      }
      :cross_the_rest => {
        tab.press("r")
        model.change_to(model.states.map(state => if state == "open" { "cross" } else { state }))
      }
      :undo => {
        tab.press("ctrl+z")
        if model.earlier.pop() is some(states) { model.states = states }
      }
      :look_again => {
        tab.press("l")
        model.look()
      }
      :start_over(agrees) => if model.has_choices() {
        tab.click("Start over")
        tab.click(if agrees { "Sweep it away" } else { "Keep going" })
        if agrees { model = Model { pace: model.pace, can_earn_flower: false } }
      }
      :set_pace(pace, is_in_another_tab) => {
        if is_in_another_tab {
          tab.store(:local, "kolam.pace", paces[pace].saved)
        } else {
          tab.click(paces[pace].label)
        }

        model.pace = pace
      }
      :pause => {
        wait(15s)
        model.seconds_left = model.seconds_left.map(left => max(0, left - 15))
      }
      :reload => {
        tab.reload()
        model.look()
        model.earlier.clear()
      }
      :hand_in => {
        could_earn_flower = model.can_earn_flower
        if fill_and_hand_in(tab, edit model, answer) {
          has_flower = has_flower or could_earn_flower
          answer = read_answer(tab, :half_turn, small_gaps)
        }
      }
    }

    expect small_gaps.filter_map(((x, y)) => tab.attribute(gap(x, y), "data-state")) == model.states
    expect tab.is_enabled("Undo") == not model.earlier.is_empty()
    expect tab.is_enabled("Start over") == model.has_choices()
    expect is_gone(tab) == (model.seconds_left == 0)
    expect is_in_full_view(tab) == (model.seconds_left is none)
    expect_paces(tab, model)
    expect tab.count(css(".board .copy, .board .mark, .board .line")) == 0
    expect (tab.count(css("nav .flower")) == 1) == has_flower
  }
}

test "the page agrees with a plain model, whatever the learner does" (steps: Steps) {
  set_time_limit(5m)

  // A lost flower only shows at the end, and it can take a second try to get there.
  play(steps + [:hand_in, :hand_in])
}

test "the answer that was acted out doesn't stay on the board for the next pattern" {
  play([:hand_in])
}

test "a pace that's changed in another tab waits for the next fade" {
  play([:cross_the_rest, :set_pace(1, true), :pause, :hand_in])
}

test "the fade after starting over goes at the pace that was waiting" {
  play([:cross_the_rest, :set_pace(1, false), :start_over(true), :pause, :press(0), :pause])
}
