// Acts out a method, by moving copies of a drawing of the shown portion onto each part.
import ./symmetry { Method, Move }

pub view Copies(moves: [Move], method: Method, children: view()) {
  <g class="copies" key={method}>
    for move in moves {
      <g class="copy" data-move={move.name} data-method={method.name}>children()</g>
    }
  </g>
}
