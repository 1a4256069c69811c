import cursor
import ./helpers/in_memory { blocks_of, encoded }
import ./helpers/signals { vowel }

test "a block with a byte too many or too few is refused" {
  file = encoded([vowel(1, 50), vowel(2, 30)], 1000, u32(each(20..28)))
  (meeting, blocks) = blocks_of(file)
  body = file[container.header_bytes(meeting) + 4..file.size - 4]
  expect parse(body, meeting, blocks[0].span) == blocks[0]
  expect parse(body + [0], meeting, blocks[0].span) fails :bad_block
  expect parse(body[..body.size - 1], meeting, blocks[0].span) fails cursor.Error { .. }
}
