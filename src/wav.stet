// Writes a recording as a 16-bit stereo WAV file.
import ./land { frames_per_second }
import ./recording { Recording }
import ./waveform { Frame }

const bytes_per_frame = 4
const frames_per_piece = 16_384

// The limit on a course's length keeps the sizes within a u32.
fn header_for(frame_count: Size) -> List<u8> {
  data_size = frame_count * bytes_per_frame
  var header = copy "RIFF".bytes
  header.put_le32(u32(36 + data_size))
  header.extend("WAVEfmt ")
  header.put_le32(16)  // the size of the format's fields
  header.put_le16(1)   // plain PCM
  header.put_le16(2)   // channels
  header.put_le32(frames_per_second)
  header.put_le32(frames_per_second * bytes_per_frame)
  header.put_le16(bytes_per_frame)
  header.put_le16(16)  // bits per sample
  header.extend("data")
  header.put_le32(u32(data_size))
  header
}

// Whether a player reads `sample` from the two bytes at `at`.
spec fn holds_sample(bytes: [u8], at: Size, sample: Int) -> Bool {
  at + 2 <= bytes.size
    and Int(bytes[at]) + 256 * Int(bytes[at + 1])
      == if sample < 0 { sample + 65_536 } else { sample }
}

fn encode(frames: [Frame]) -> List<u8> {
  // Each frame is written in order, the left ear first, and no sample wraps around.
  claim result.size == 4 * frames.size
  claim every at, frame in frames {
    holds_sample(result, 4 * at, frame.left) and holds_sample(result, 4 * at + 2, frame.right)
  }

  var bytes = List<u8>()
  for frame in frames {
    bytes.put_le16(u16.wrap(i16(frame.left)))
    bytes.put_le16(u16.wrap(i16(frame.right)))
  }

  bytes
}

// Passes the file to `add` in pieces, so that a long race isn't held in memory twice.
pub fn write<E>(sound: Recording, add: fn([u8]) fails E) {
  add(header_for(sound.frames.size))
  for piece in sound.frames.chunks(frames_per_piece) { add(encode(piece)) }
}
