import ./green { Green }
import ./rules/course { HoleNumber, hole_count }

var number: HoleNumber = 1

view Page() {
  <main class="dark">
    <header>
      <h1>"Golf on Cornstarch"</h1>
      <nav aria-label="Holes">
        for each_number in 1..=hole_count {
          <button aria-label="Hole {each_number}" on.click={@number = each_number}>
            "{each_number}"
          </button>
        }
      </nav>
    </header>
    <Green hole={course.hole(@number)}/>
  </main>
}
