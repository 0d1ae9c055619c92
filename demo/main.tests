import system { FakeLog, FakeStdout }

test "later runs resume from the states that earlier ones saved" {
  var stdout = FakeStdout.new()
  code = with Console = edit stdout, Log = FakeLog.new() { main() }
  expect code == 0
  expect stdout.out.utf8_lossy().trim() == """
    decode, denoise, grayscale: 39s of 39s, from photo
      saved decode(photo)
      saved denoise(decode(photo))
        in place of decode(photo)
      saved grayscale(denoise(decode(photo)))
    decode, denoise: 0s of 34s, from denoise(decode(photo))
    decode, denoise, warm, thumbnail: 3s of 37s, from denoise(decode(photo))
      saved thumbnail(warm(denoise(decode(photo))))
    decode, denoise, grayscale, sharpen: 9s of 48s, from grayscale(denoise(decode(photo)))
      saved sharpen(grayscale(denoise(decode(photo))))
        in place of grayscale(denoise(decode(photo)))
    decode, denoise, warm, thumbnail: 0s of 37s, from thumbnail(warm(denoise(decode(photo))))
    81 of 100 MB are used
    """
}
