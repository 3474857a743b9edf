import ../masker { Counts }
import ./helpers { counted, expect_unchanged, masked, released }

test masked {
  "mysql://ann:[REDACTED]@db"                   => "mysql://ann:█@db"
  "postgres://ann:hunter2@db:5432/orders"     => "postgres://ann:█@db:5432/orders"
  "redis://:hunter2@cache"                    => "redis://:█@cache"
  "ftp://ann:1234@[::1]/"                     => "ftp://ann:█@[::1]/"
  "smtp://ann@example.com:hunter2@mail"       => "smtp://ann@example.com:█@mail"
  "amqp://ann:[REDACTED]@b"            => "amqp://ann:█@queue/a@b"
  "amqp://ann:@pass@queue"                    => "amqp://ann:█@queue"
  "s3://ann:wJal/K7?MD#EN@bucket/a@b"         => "s3://ann:█@bucket/a@b"
  "http://ann:pässwörd@host"                  => "http://ann:█@host"
  `"http:\/\/ann:hunter2@host\/"`             => `"http:\/\/ann:█@host\/"`
  "http://a:80,http://ann:x@b,http://bob:y@c" => "http://a:80,http://ann:█@b,http://bob:█@c"
  "http://a/?to=http://ann:hunter2@b"         => "http://a/?to=http://ann:█@b"
}

test "an address with no password passes" {
  expect_unchanged(
    each(
      "http://host:8080",
      "http://host:8080/users/ann@example.com",
      "http://host:8080?to=ann@example.com",
      `http:\/\/host:8080\/ann@example.com`,
      "http://host:8080 ann@example.com",
      `["http://host:8080","ann@example.com"]`,
      "http://[fe80::1]:80/ann@example.com",
      "ssh://git@host:22/repo",
      "http://ann:@host",
      "mailto:ann@example.com",
    )
  )
}

test "a password may have a # or a ? after an @" {
  password = each("P@ss#1", "P@ss?1", "@#", "1@2#3@4?5")
  expect masked("db://ann:{password}@host/a@b") == "db://ann:█@host/a@b"
  expect masked("db://ann:{password}@host?ssl=1 ok") == "db://ann:█@host?ssl=1 ok"
  expect counted("db://ann:{password}@host") == Counts { url_passwords: 1 }
}

test "each address counts once" {
  expect counted("a://b:c@d@e f://g:h@i") == Counts { url_passwords: 2 }
}

test "a card inside a password shares its mask" {
  text = "http://ann:a4111111111111111b@host"
  expect masked(text) == "http://ann:█@host"
  expect counted(text) == Counts { url_passwords: 1, cards: 1 }
}

test released {
  "http://ann"             => "http://ann"
  "http://ann:hunter"      => "http://ann:"
  "http://ann:hunter2@db"  => "http://ann:█"
  "http://ann:hunter2@db/" => "http://ann:█@db/"
  "http://db:80/"          => "http://db:80/"
}

test "a password that outgrows the limit is still masked whole" {
  text = "http://ann:correct-horse-battery@db/a"
  expect masked(text, 8) == "http://ann:█@db/a"
  expect counted(text, 8) == Counts { url_passwords: 1, overflows: 1 }
}

test "doubtful text is masked once it's a byte over the limit" {
  expect masked("http://ann:abcdefgh b", 8) == "http://ann:abcdefgh b"
  expect masked("http://ann:abcdefghi b", 8) == "http://ann:█ b"
  expect counted("http://ann:abcdefghi b", 8) == Counts { overflows: 1 }
}
