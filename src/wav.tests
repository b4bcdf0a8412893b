import codec
import ./recording { master }
import ./steppe { Plant }

pub fn bytes_of(sound: Recording) -> List<u8> {
  var file = List<u8>()
  write(sound, piece => file.extend(piece))
  file
}

test "a small file, byte for byte" {
  file = bytes_of(master([Frame { left: 2, right: -1 }, Frame {}]))
  expect codec.hex(file)
    == "524946462c00000057415645666d74201000000001000200"
      + "80bb000000ee0200040010006461746108000000"
      + "004000e000000000"
}

test "every frame of several pieces reads back in its place" {
  count =
    each(frames_per_piece - 1, frames_per_piece, frames_per_piece + 1, 3 * frames_per_piece + 1)

  // The loudest sample is already at half of full scale, so mastering changes nothing.
  mix = List.filled_by(count, at => Frame {
    left: i32(16_384 - at / 2),
    right: i32(at % 999 - 500),
  })

  file = bytes_of(master(mix))
  expect file.size == 44 + 4 * count
  expect file.le32(40) == u32(4 * count)  // This is the header's data size.
  for at, frame in mix {
    expect file.le16(44 + 4 * at) == u16.wrap(frame.left)
    expect file.le16(46 + 4 * at) == u16.wrap(frame.right)
  }
}

test "the longest and slowest race fits in a WAV file" {
  slowest = Plant.all.map(plant => plant.wind_speed).min() else panic("there are plants")
  seconds = steppe.max_metres * 100 / slowest + 10
  expect header_for(seconds * frames_per_second).size == 44
}
