// Pictures that have to stay the same, byte for byte, unless a change is meant to alter them.
import codec
import sha256
import ../examples
import ../memory_map
import ../script
import ./played { Played }

// A picture is pinned by the start of its SHA-256.
fn expect_pinned(source: Str, digest: Str) {
  expect codec.hex(sha256.sha256(Played(source).svg())).starts_with(digest)
}

test "the examples whose objects each take one slot give their pinned pictures" {
  (name, digest) = each(
    ("out-of-memory.gc", "bd484a443ae12dcc"),
    ("ring.gc", "764b80834064d0db"),
    ("sharing.gc", "104087c4eef9ca81"),
  )
  expect_pinned(examples.source(name), digest)
}

test "the example of fragmentation gives its pinned picture and map" {
  source = examples.source("fragmentation.gc")
  expect_pinned(source, "0867fbe40ab3af78")
  expect memory_map.text(script.parse(source)).lines() == [
    "counting: . . user . . session (out of memory at line 14)",
    "marking: . . user . . session (out of memory at line 14)",
    "copying: user session video video video .",
  ]
}

test "a script in Greek, Russian, Hindi and Chinese gives its pinned picture" {
  source = """
    title Δακτύλιος 环
    say 1. Кольцо из वस्तु и 木
    # \u{5d0} is only in a comment.
    new वस्तु:2 木 \u{6f1} ℵ_{"ж".repeat(40)}
    link वस्तु->木->वस्तु -> \u{6f1}
    drop वस्तु 木 \u{6f1}
    collect
    """
  expect_pinned(source, "4efc5bba9ec3d7c5")
}
