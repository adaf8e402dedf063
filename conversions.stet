// Converts a number to a built-in type, and says whether anything was lost.

part of unlike

// The value is inside the case, so that it can't be used without asking what became of it.
pub type Converted<T> = exact(T) | rounded(T) | out_of_range

// Returns the value only if nothing was lost.
pub fn Converted.if_exact(take self) -> T? {
  match take self {
    :exact(value) => value
    :rounded(_) | :out_of_range => none
  }
}

// Rounds to the nearest double, and a tie to the even one. A finite number that would round to an
// infinity is out of range, and one that's too small for any double is rounded to zero.
pub fn Number.to_float(self) -> Converted<F64> {
  if @bracket.low == @bracket.high { return :exact(bracket.float_at(@bracket.low)) }
  size = @magnitude else panic("zero, the infinities and NaN are doubles")
  around = if @is_negative() { @bracket.negated() } else { @bracket }
  (rank, is_exact) = rounding.nearest_double(size, around)
  if rank == bracket.infinity_rank { return :out_of_range }
  nearest = bracket.float_at(rank)
  converted(if @is_negative() { -nearest } else { nearest }, is_exact)
}

fn converted<T>(take value: T, is_exact: Bool) -> Converted<T> {
  if is_exact { :exact(value) } else { :rounded(value) }
}
