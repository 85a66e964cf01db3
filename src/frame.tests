test "frames, worked by hand" {
  expect usual_shape.encode('A') == 0b1_01000001_0
  expect Shape { data_bits: 7, parity: :even }.encode('A') == 0b1_0_1000001_0
  expect Shape { data_bits: 7, parity: :odd }.encode('A') == 0b1_1_1000001_0
  expect Shape { data_bits: 5, parity: :even }.encode(1) == 0b1_1_00001_0
}

test "there are twelve shapes, and each is read from its name" {
  expect shapes.map(shape => "{shape}").join(" ")
    == "5N1 5E1 5O1 6N1 6E1 6O1 7N1 7E1 7O1 8N1 8E1 8O1"
  for shape in shapes { expect Shape.read("{shape}") == shape }
  expect Shape.read("8n1") == usual_shape
  expect Shape.read(each("", "9N1", "4N1", "8X1", "8N", "8N2")) is none
}
