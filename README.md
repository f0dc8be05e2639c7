# Tournament Match Appointments

An HTTP service where the teams of a double-elimination tournament agree on match times.
