# waivers
A Stet package that decides whether a deferred annuity's surrender charge is waived for nursing confinement or terminal illness.
