// Puts the package's values in the models' terms, so that neither model has to import the package.

import circle_map { Arc, Direction }
import ./span { Span }

pub fn span_of(arc: Arc) -> Span { Span { start: arc.start, end: arc.end, length: arc.length } }

pub fn sign_of(direction: Direction) -> Int {
  if direction == :clockwise { 1 } else { -1 }
}
