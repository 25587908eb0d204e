import ./tests/audit/audit { faults }

test "each sample grows a faultless town" {
  expect faults(each(Sample.harbour, Sample.meander, Sample.circuses, Sample.villages).design())
    == []
}

test "so does each surprise" { expect faults(surprise(u32(each(0..12)))) == [] }

test "so does one where an avenue's last metre runs along a quay" {
  expect faults(surprise(2673)) == []
}
