// The six partials of each note at true pitch, from F3 up. They were worked out apart from this
// code, from the formula for a stiff string.
const true_partials = [
  [174.4841287, 349.0833726, 523.9127205, 699.0869087, 874.7202965, 1050.9267433],
  [184.8747102, 369.8786405, 555.1408607, 740.7901405, 926.9548012, 1113.7625701],
  [195.8840539, 391.9131609, 588.2321953, 784.9856746, 982.3175834, 1180.3712003],
  [207.5490073, 415.2608404, 623.2981124, 831.8230125, 1040.9970961, 1250.9810797],
  [219.9086121, 440.0000000, 660.4566868, 881.4606912, 1103.1932787, 1325.8347183],
  [233.0042350, 466.2136399, 699.8330841, 934.0668370, 1169.1182734, 1405.1895833],
  [246.8797061, 493.9897197, 741.5599904, 989.8197553, 1238.9971874, 1489.3190527],
  [261.5814657, 523.4214556, 785.7780688, 1048.9085566, 1313.0689062, 1578.5134328],
  [277.1587193, 554.6076363, 832.6364428, 1111.5338229, 1391.5869586, 1673.0810451],
  [293.6636031, 587.6529570, 882.2932111, 1177.9083168, 1474.8204400, 1773.3493873],
  [311.1513575, 622.6683740, 934.9159933, 1248.2577349, 1563.0549966, 1879.6663737],
  [329.6805130, 659.7714812, 990.6825099, 1322.8215107, 1656.5938741, 1992.4016622],
  [349.3130851, 699.0869087, 1049.7811983, 1401.8536686, 1755.7590381, 2111.9480727],
]

// A model of `overtone` that shares no code with it.
pub fn plain_overtone(note: Note, pitch: Int, partial: Int) -> F64 {
  true_partials[Int(note)][partial - 1] * 2.0.pow(F64(pitch) / 10.0 / 1200.0)
}

test "every partial of every note is right, at every pitch that the lever can reach" {
  for note in Note.all {
    for partial in 1..=6 {
      for pitch in -250..=250 {
        expect overtone(note, pitch, partial).is_near(plain_overtone(note, pitch, partial), 1e-6)
      }
    }
  }
}
