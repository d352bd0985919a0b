import ../rules/village { Village }

test "a face shows how its owner's life is going" {
  expect face_of(Rota(), :tom) == :glum and face_of(Rota(), :nuala) == :plain
  second_evening = Village().after_setting_out([:gran]).after_a_day().after_a_day()
  expect face_of(second_evening.rota, :nuala) == :glad
  expect face_of(second_evening.after_setting_out([:nuala]).rota, :nuala) == :glum
}
