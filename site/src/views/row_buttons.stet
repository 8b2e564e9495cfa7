// The buttons at the end of each row, in the tables of cases, students and supervisors.
import icons { Icon }
import widgets/dialog

pub view RowButtons(name: Str, on.open, on.remove, children: view() = view() {}) {
  <span class="row-buttons screen-only">
    children()
    <button class="ghost icon small" aria-label="Edit {name}" data-tip="Edit" on.click={on.open()}>
      <Icon name={icons.pencil}/>
    </button>
    <button
      class="ghost icon small"
      aria-label="Remove {name}"
      data-tip="Remove"
      on.click={
        if await dialog.confirm("Remove {name}?", accept: "Remove", is_destructive: true) {
          await on.remove()
        }
      }
    >
      <Icon name={icons.trash_2}/>
    </button>
  </span>
}
