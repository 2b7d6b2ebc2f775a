test "the demo shows hire dates, nulls, errors and a name in pieces" {
  expect list_employees() == [
    "#101 Ann Lee, 6150000 cents, hired 29/2/2024",
    "#102 Bo Diaz, no salary, hired 31/12/1969",
    "  row 2, column 0: the number is out of the field's range",
    "#104 Dagny Sigr, 7200000 cents, no hire date",
    "  row 3, column 1: only 10 of 29 bytes fit",
    "  the rest is [íður J][ónsdót][tir]",
    "  row 4, column 3: the date is out of the field's range",
  ]
}
