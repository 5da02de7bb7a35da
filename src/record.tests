test "the format, worked by hand" {
  record = Record { metric: :api, codes: [0x4a40, 0x5500, 0x1419, 0x7c00] }
  bytes: [u8; size] = [2, 0, 0x40, 0x4a, 0x00, 0x55, 0x19, 0x14, 0x00, 0x7c]
  expect record.encode() == bytes
  expect decode(bytes) == :known(record)
}

test "the metrics keep their ids" {
  expect Metric.all.map(metric => "{metric.id} {metric.name}").join(", ")
    == "1 pages, 2 api, 3 login, 4 search, 5 database, 6 cache"
}

test "an unknown id is skipped without a look at its numbers" {
  expect decode([each(0, 7, 255), 0, 255, 255, 255, 255, 255, 255, 255, 255]) == :unknown_metric
  expect decode([1, 1, 0, 0, 0, 0, 0, 0, 0, 0]) == :unknown_metric
}

test "a header is told from a record, and from another version's" {
  expect decode(header) == :header
  expect decode("CANARY v2\n") == :other_header
}

test "a NaN or a negative number is refused in any place" {
  var bytes: [u8; size] = [1, 0, 0, 0, 0, 0, 0, 0, 0, 0]
  bytes.store_le16(each(2, 4, 6, 8), each(0x7c01, 0x7e00, 0x8000, 0xbc00, 0xfc00))
  expect decode(bytes) == :impossible_number
}

test "an error rate can be 1, and no more" {
  expect decode([1, 0, 0, 0, 0, 0, 0x00, 0x3c, 0, 0]) is :known(_)
  expect decode([1, 0, 0, 0, 0, 0, 0x01, 0x3c, 0, 0]) == :impossible_number
}
