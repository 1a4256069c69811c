// `huddle encode` takes only whole recordings.
import server/scenarios { CommandResult, read_file_bytes, run_command, write_file }
import ../helpers/signals { heard, silence, vowel }
import ../helpers/tags { hello_list, hello_tag }
import ../helpers/wavs { mono_file }
import ../main { refusal, talk_time, with_machine }
import ../wav

with scenarios

test "whole recordings with tags, chunks and padding encode as they do without" {
  with_machine(() => {
    (first, second) =
      (mono_file(vowel(1, 147), 1050), mono_file(heard(vowel(1, 147), 0, 0.4), 1050))
    write_file("tagged.wav", first)
    write_file("listed.wav", second)
    expect run_command("encode tagged.wav listed.wav --rate 100 --out plain") == CommandResult {}

    zeros = List.filled(20, u8(0))
    write_file("tagged.wav", concat([first, hello_tag, zeros, "TAGhello".pad_end(128)]))
    write_file("listed.wav", second + hello_list + hello_tag + zeros)
    expect run_command("encode tagged.wav listed.wav --rate 100 --out m") == CommandResult {}
    expect read_file_bytes("m") == read_file_bytes("plain")
    expect run_command("talk m")
      == talk_time(["1,tagged,0.140,100,0,0.000", "2,listed,0.000,0,0,0.000", "0,,0.000,,,"])
    expect run_command("encode tagged.wav listed.wav --rate 23 --leader-bits 16 --out none")
      == refusal("the rate is too low: these tracks need at least 24 kbit/s")
  })
}

fn expect_mismatch(name: Str, file: [u8]) {
  write_file(name, file)
  expect run_command("encode {name} --rate 100 --out m")
    == refusal("\"{name}\": its header doesn't match its samples")
  expect read_file_bytes("m") is none
}

test "a dead recorder's file is refused, though its next samples look like a chunk" {
  with_machine(() => {
    unstated = [0x3030, 0x2030, 368, 0] + vowel(2, 140) + silence(124)
    expect_mismatch("died.wav", mono_file(vowel(1, 42), 1050) + wav.to_bytes(unstated))
  })
}

test "a recording or bare samples after a tag are refused" {
  with_machine(() => {
    tagged = mono_file(vowel(1, 147), 1050) + hello_tag
    expect_mismatch("joined.wav", tagged + mono_file(vowel(2, 147), 1050))
    expect_mismatch("bare.wav", tagged + wav.to_bytes(vowel(1, 147)))
  })
}
