// The ticks and stars that have been earned.
import json { Json }
import ./lesson { Lesson }

pub type Award = tick | star

pub Award is Json

pub type Awards { best: Map<Lesson, Award> = Map() }

pub Awards is Json

pub fn Awards.new() -> Awards {
  claim every lesson: Lesson { result.of(lesson) is none }

  Awards {}
}

pub fn Awards.of(self, lesson: Lesson) -> Award? { @best.get(lesson) }

pub fn Awards.is_empty(self) -> Bool { @best.is_empty() }

pub fn Awards.add(edit self, lesson: Lesson, award: Award) {
  // A tick never replaces a star, and no other lesson loses anything.
  claim @of(lesson) == if (old self).of(lesson) == :star { Award.star } else { award }
  claim every other: Lesson { other == lesson or @of(other) == (old self).of(other) }

  if @of(lesson) != :star { @best[lesson] = award }
}

// Each lesson's better award, of these and the others.
pub fn Awards.joined(self, others: Awards) -> Awards {
  claim every lesson: Lesson {
    (result.of(lesson) is none) == (@of(lesson) is none and others.of(lesson) is none)
      and (result.of(lesson) == :star) == (@of(lesson) == :star or others.of(lesson) == :star)
  }

  var both = self
  for lesson, award in others.best { both.add(lesson, award) }
  both
}
