part of ppm

proof fn a_written_header_reads_back(file: [u8], picture: Picture, body: [u8]) {
  require file
    == "P6\n"
      + signed_decimal(picture.frame.width)
      + " "
      + signed_decimal(picture.frame.height)
      + "\n255\n"
      + body
  require are_samples_of(raw_values(body), picture.pixels)

  claim depicts(file, picture)

  width_end = 3 + signed_decimal(picture.frame.width).size
  height_end = width_end + 1 + signed_decimal(picture.frame.height).size
  prove signed_decimal(255) == "255"
  a_written_number_reads_back(file, 2, picture.frame.width)
  a_written_number_reads_back(file, width_end, picture.frame.height)
  a_written_number_reads_back(file, height_end, 255)
}

proof fn a_written_number_reads_back(file: [u8], at: Int, number: Side) {
  require 0 <= at, at + 1 + signed_decimal(number).size < file.size
  require file[at + 1..at + 1 + signed_decimal(number).size] == signed_decimal(number)
  require file[at].is_space(), file[at + 1 + signed_decimal(number).size].is_space()

  claim number_after(file, at) == number
  claim number_end(file, at) == at + 1 + signed_decimal(number).size
}
