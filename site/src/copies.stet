// Acts out a symmetry, by moving copies of a drawing of the shown portion onto each part.
import ./symmetry { Symmetry }

pub view Copies(symmetry: Symmetry, children: view()) {
  <g class="copies" key={symmetry}>
    for part in symmetry.portion.parts() {
      <g
        class="copy"
        data-move={part.move(symmetry.method).name}
        data-method={symmetry.method.name}
      >
        children()
      </g>
    }
  </g>
}
