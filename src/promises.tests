import ./samples { altered, perfect }

// Otherwise the first promise could hold because nothing counts as perfect.
test "the sample is what the proof means by a perfect movement" {
  claim is_perfect(perfect())
  claim is_perfect(altered([
    ("[quarter-cam]", "[quarter-cam]\nsurprise 44"),
    ("[minute-cam]", "[minute-cam]\nsurprise 2"),
  ]))
  claim not is_perfect(altered([("26 30", "26 27.9")]))
}
