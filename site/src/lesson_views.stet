// The list of lessons, and the brief of the one that's open.
import icons { Icon }
import widgets/dialog
import ./attempt { Attempt }
import ./awards { Award, Awards }
import ./lesson { Lesson, idea }

pub view LessonList(earned: Awards, on.open: Lesson, on.close) {
  <dialog.Dialog aria-label="Choose a lesson" on.close={on.close()}>
    <h2>"Choose a lesson"</h2>
    <p class="muted">"A win earns a tick, or a star if it took no Hint or Undo."</p>
    <ol class="lessons">
      for lesson in Lesson.all {
        <li>
          <button class="plain" id="lesson-{lesson.number()}" on.click={on.open(lesson)}>
            <b>{lesson.title}</b>
            if earned.of(lesson) is some(award) { <Medal award={award}/> }
            " "
            <small>"Win in {lesson.length}"</small>
          </button>
        </li>
      }
    </ol>
    <footer><button on.click={on.close()}>"Close"</button></footer>
  </dialog.Dialog>
}

view Medal(award: Award) {
  <span class="medal {award.name}" role="img" aria-label={award.name}>
    if award == :star {
      <Icon name={icons.star} fill="currentColor"/>
    } else {
      <Icon name={icons.check}/>
    }
  </span>
}

pub view Brief(attempt: Attempt, on.leave) {
  <section class="brief" aria-label="Lesson {attempt.lesson.number()}">
    <header>
      <h2 id="lesson-title" tabindex="-1">{attempt.lesson.title}</h2>
      <b>"Moves left: {attempt.moves_left()}"</b>
    </header>
    <p>{idea(attempt.lesson)}</p>
    <button class="link" on.click={on.leave()}>
      <Icon name={icons.arrow_left}/>"Back to my game"
    </button>
  </section>
}
