// How long a beat lasts. Every beat of a pass has the same length, so the rhythm survives any
// speed.

// Beats in a minute. Ordinary speech is near the top of this range.
pub type Tempo = Int where 60 <= it <= 480

pub const starting_tempo: Tempo = 160
pub const tempo_step = 20

pub table Pace | percent: Int {
  slow         | 60
  easy         | 80
  full         | 100
}

pub fn beat_ms(tempo: Tempo, pace: Pace) -> Int { 60_000 * 100 / (tempo * pace.percent) }

// A slow beat is at least half as long again as a full-speed one, and an easy beat lies between.
claim every tempo: Tempo {
  0 < beat_ms(tempo, :full) < beat_ms(tempo, :easy) < beat_ms(tempo, :slow)
    and 2 * beat_ms(tempo, :slow) >= 3 * beat_ms(tempo, :full)
}

expect Pace.all.map(pace => beat_ms(120, pace)) == [833, 625, 500]
