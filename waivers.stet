// Decides whether an annuity's surrender charge is waived for nursing confinement or terminal
// illness.

pub module

must be proved
