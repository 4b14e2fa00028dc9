import timeline { Animation, Timeline, Track, lerp }

pub type Scene = Timeline<Text, F64>
pub type Built = Animation<Text, F64>

// A track for x that rises by 1 each second, so a value tells which track it's from, and when.
pub fn ramp(from: Int, seconds: Int) -> Track<Text, F64> {
  Track<Text, F64>.new("x", F64(from)).to(F64(from + seconds), seconds * 1s)
}

// The value of x at each whole second, from 0 to `last`.
pub fn each_second(animation: Built, last: Int) -> List<Int> {
  List.filled_by(last + 1, second => {
    x = animation.value_at("x", second * 1s, lerp) else panic("x has a track")
    x.round().to_int() else panic("x is finite")
  })
}
