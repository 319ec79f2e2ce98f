import codec
import random
import ./helpers { wide }
import ./scanner { Scanner }

test "messages and names are words" {
  text = each(
    "DEBUG",
    "TODO",
    "FIXME: remove before shipping",
    "[dbg] x=%d y=%d",
    "%s: %d",
    "password",
    "read/write error",
    "GetProcAddress",
    "pthread_mutex_lock",
    "token=Zx9Qk2Jv7Wq0Xz8Kj3Vb6Qw1 was rejected",
  )
  expect rate(text).kind == :words
}

test "a text with a path in it is a path, even if the names aren't words" {
  text = each(
    "/tmp",
    "/home/ann/src/main.c",
    "/home/jx/zq",
    "/tmp/x7Kq9Zp2/a.o",
    "/nix/store/9zq0xk3j7vw2b8hy5g1mqx4zk6jv0wq3-zlib/lib",
    "~/.ssh/id_rsa",
    "../lib/x.h",
    "src/main.c",
    "-I/home/ann/include",
    `C:\jx`,
    `C:\Program Files\Acme\app.pdb`,
    `\\fs01\builds`,
    "assertion failed at /srv/ci/job.c:12",
  )
  expect rate(text).kind == :path
}

test "a private folder is a path, though something comes just before its root" {
  text = each(
    `\\?\C:\Users\ann`,
    `-IC:\Users\ann`,
    `kC:\Users\ann`,
    `xC:\Program Files\Acme`,
    `#\\fs01\builds`,
    "#/home/ann",
    "log 2>/home/ann",
  )
  expect rate(text).kind == :path
}

test "no text before a root and two ordinary names stops them from being a path" (
  earlier: List<u8>,
) {
  start = earlier.map(byte => ' ' + byte % 95)
  for path in ["/home/ann", "~/work/keys", `C:\Users\ann`, "d:/work/keys", `\\fs01\builds`] {
    for last in ' '..='~' {
      expect rate(concat([start, "{Char(last)}{path}"])).kind == :path
    }
  }
}

test "machine code, padding and encoded data are noise" {
  text = each(
    "AWAVAUATUSH",
    `[]A\A]A^A_`,
    "D$HH",
    `\$0H`,
    "////////////////",
    "/0/1/2/3/4/5/6/7",
    "ffffff.",
    "                    ",
    "eeeeeeeeeeeeeeeeeeee",
    "q8Zx+Kj3Vb6Qw1yGh0Jv7Wq0XzP==",
  )
  expect rate(text).kind == :noise
}

test "wide text is rated as the same narrow text is" {
  file = wide("cache miss")
  expect rate_run(file, Run { start: 0, end: 20, encoding: :wide }) == rate("cache miss")
}

test "under one run in a hundred of random bytes passes for real text" {
  var rng = random.new(1)
  file = List.filled_by(200_000, _ => u8(rng.below(256)))
  var scanner = Scanner.new()
  scanner.scan(file, 4)
  ratings = [scanner.narrow, scanner.wide].flat_map(runs => {
    List.filled_by(runs.size(), number => rate_run(file, runs.run(number)))
  })

  expect ratings.size > 2000
  expect ratings.count(rating => rating.kind is not :noise) * 100 < ratings.size
  expect ratings.all(rating => rating.score < rate("cannot open file").score)
}

test "a long stretch of base64 is noise, for all its slashes" {
  var rng = random.new(2)
  expect rate(codec.base64(List.filled_by(3000, _ => u8(rng.below(256))))).kind == :noise
}

test "any bytes can be rated" (text: List<u8>) { _ = rate(text) }
