test "a record with no corrections is read and written as it always was" {
  text = `{"clients":{"acme":{"total":1000.00,"logged":360,"remaining":240}}}`
  expect json.encode(json.decode<Record>(text)) == text
}
