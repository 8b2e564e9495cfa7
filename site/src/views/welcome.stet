// What someone sees before they have a clinic of their own.
import icons { Icon }
import ../state
import ../unreadable
import ./clinic_menu
import ./screens { Screen }
import ./unread { download_unread }

pub view ExampleNotice() {
  if not state.is_example { return }

  <aside class="example screen-only">
    <p>
      if state.is_unreadable {
        <strong>"The clinic that was saved here couldn't be read. "</strong>
        <button class="link" on.click={download_unread(unreadable.text_in_place() else return)}>
          "Download it"
        </button>
        ". "
      }
      "This is a made-up clinic to try things on. Whatever you enter stays in this browser."
    </p>
    <button class="link" on.click={clinic_menu.start_empty()}>"Start your own clinic"</button>
    <button
      class="ghost icon small"
      aria-label="Hide this notice"
      on.click={state.hide_example_notice()}
    >
      <Icon name={icons.x}/>
    </button>
  </aside>
}

pub view FirstSteps() {
  clinic = state.clinic

  <ol class="cards steps">
    <Step screen={:students} is_done={clinic.students.size >= 2}>
      "At least two, with their past employers, languages and exam days."
    </Step>
    <Step screen={:supervisors} is_done={not clinic.supervisors.is_empty()}>
      "At least one, with their past employers and days away."
    </Step>
    <Step screen={:cases} is_done={not clinic.cases.is_empty()}>
      "Each under a code name, with its parties, languages and hearings. Then run the planner."
    </Step>
  </ol>
}

view Step(screen: Screen, is_done: Bool, children: view()) {
  <li class="card" class.done={is_done}>
    <h3 class="row">
      {screen.label} if is_done { <Icon class="success" name={icons.circle_check}/> }
    </h3>
    <p class="muted">children()</p>
    <button on.click={screens.show(screen)}>"Enter {screen.name}"</button>
  </li>
}
