import ../state
import ../wording { adoption_label }

// Adoptions move every figure below, so no filter or period hides this.
pub view Adopted() {
  if state.adoptions.size == 0 { return }
  <ul class="adopted" aria-label="Adopted charges">
    for item, team in state.adoptions {
      <li class="kind-direct">
        <i class="swatch"></i>
        <span>{adoption_label(item, team)}</span>
        <button class="link" aria-label="Undo adopting {item}" on.click={state.undo_adoption(item)}>
          "Undo"
        </button>
      </li>
    }
  </ul>
}
