part of steps

proof fn table_falls(table: small.Table, steps: [Step]) {
  require small.is_table_of(table, steps)
  claim every lines in 1..small.size { table[lines] <= table[lines - 1] } by {
    least.more_lines_need_less(steps, lines - 1, lines)
  }
}
