// The rise and fall of a word in Tokyo Japanese.

pub type Pitch = low | high

// How many of a word's beats come before its drop. It's the number that dictionaries print.
pub type Drop = Size where it >= 1

// Returns the pitch of each beat. A word with no drop is flat.
pub fn contour(beats: Size, drop: Drop?) -> List<Pitch> {
  claim result.size == beats

  // The pitch falls right after the marked beat, and nowhere else.
  claim every i in 1..beats {
    (result[i - 1] is :high and result[i] is :low) == (drop == some(i))
  }

  // It rises only into the second beat, so a word that has fallen stays low.
  claim every i in 2..beats { not (result[i - 1] is :low and result[i] is :high) }

  // A word starts high only if it drops at once, and its second beat differs from its first.
  claim if beats >= 1 { (result[0] is :high) == (drop == some(1)) }
  claim if beats >= 2 { result[0] != result[1] }

  List.filled_by(beats, at => pitch_at(at, drop))
}

fn pitch_at(at: Size, drop: Drop?) -> Pitch {
  is_high = if at == 0 { drop == some(1) } else if drop is some(end) { at < end } else { true }
  if is_high { :high } else { :low }
}

test "hashi ga is chopsticks, a bridge or an edge" {
  expect contour(3, 1) == [:high, :low, :low]
  expect contour(3, 2) == [:low, :high, :low]
  expect contour(3, none) == [:low, :high, :high]
}
