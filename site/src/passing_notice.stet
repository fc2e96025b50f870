// Something that the page says until a person next changes what's being played.
import ./activity { Doings }

pub helper passing_notice<T: Copy + Owned>() {
  pub var shown: T? = none

  // `about` is what people had done when the notice became due.
  pub action show(notice: T, about: Doings) {
    restart if running

    @shown = notice
    await until activity.doings != about
    @shown = none
  }

  pub fn clear() {
    show.stop()
    @shown = none
  }
}
