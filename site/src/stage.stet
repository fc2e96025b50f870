// Moves the picture smoothly from one pose to the next.
import ./bell
import ./game { Game }
import ./pose { Keyframe, Pose }

pub var shown: Pose = pose.at_rest(Game(:meridian, :gold))

pub live is_moving = show.running

// It starts from whatever is on the screen, so it can take over from a move that's half done.
pub action show(keyframes: List<Keyframe>) {
  restart if running

  for keyframe in keyframes {
    if keyframe.pose != @shown and not Window.matches_media("(prefers-reduced-motion: reduce)") {
      await glide_to(keyframe)
    }

    @shown = keyframe.pose
    for crew in keyframe.arrivals { bell.ring(crew) }
  }
}

fn glide_to(keyframe: Keyframe) {
  from = copy @shown
  start = await Window.next_frame()
  loop {
    progress = (await Window.next_frame() - start) / F64(keyframe.time.ms())
    if progress >= 1.0 { return }
    @shown = from.toward(keyframe.pose, ease(progress))
  }
}

// An elevator starts and stops gently.
fn ease(progress: F64) -> F64 { progress * progress * (3.0 - 2.0 * progress) }

pub fn jump_to(target: Pose) {
  show.stop()
  @shown = target
}
