test age_on {
  99, 100  => :unborn
  100, 100 => :newborn
  101, 100 => :at_foot
  280, 100 => :at_foot
  281, 100 => :grown
}
