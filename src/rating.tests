import random
import ./helpers { wide }
import ./scanner

test "messages and names are words" {
  text = each(
    "DEBUG",
    "TODO",
    "FIXME: remove before shipping",
    "[dbg] x=%d y=%d",
    "%s: %d",
    "password",
    "GetProcAddress",
    "pthread_mutex_lock",
    "token=Zx9Qk2Jv7Wq0Xz8Kj3Vb6Qw1 was rejected",
  )
  expect rate(text).kind == :words
}

test "machine code, padding and encoded data are noise" {
  text = each(
    "AWAVAUATUSH",
    `[]A\A]A^A_`,
    "D$HH",
    "ffffff.",
    "                    ",
    "eeeeeeeeeeeeeeeeeeee",
    "q8Zx+Kj3Vb6Qw1yGh0Jv7Wq0XzP==",
  )
  expect rate(text).kind == :noise
}

test "wide text is rated as the same narrow text is" {
  file = wide("cache miss")
  expect rate_run(file, Run { start: 0, end: 20, encoding: :wide }) == rate("cache miss")
}

test "under one run in a hundred of random bytes passes for real text" {
  var rng = random.new(1)
  file = List.filled_by(200_000, _ => u8(rng.below(256)))
  ratings = scanner.find_candidates(file, 4).map(run => rate_run(file, run))
  expect ratings.size > 2000
  expect ratings.count(rating => rating.kind is not :noise) * 100 < ratings.size
  expect ratings.all(rating => rating.score < rate("cannot open file").score)
}
