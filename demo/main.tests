test "the demo shows a null, an error and a name in pieces" {
  expect list_employees() == [
    "#101 Ann Lee, 6150000 cents",
    "#102 Bo Diaz, no salary",
    "  row 2, column 0: the number is out of the field's range",
    "#104 Dagny Sigr, 7200000 cents",
    "  row 3, column 1: only 10 of 29 bytes fit",
    "  the rest is [íður J][ónsdót][tir]",
  ]
}
