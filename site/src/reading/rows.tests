import ./lines { rows_of }

fn fit_of(line: Str) -> Fit { rows_of(line, :intake)[0].fit() }

test fit_of {
  "2027-03-01,N"         => :short
  "2027-03-01,N,"        => :exact
  "2027-03-01;N;900;;"   => :padded
  "2027-03-01\tN\t900\t" => :padded
  "2027-03-01,N,900,,"   => :spare_commas
  "2027-03-01,N,900,,5"  => :overfull
  "2027-03-01;N;900;5"   => :overfull
}
