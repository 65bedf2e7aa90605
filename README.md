# Two Envelope Election

An HTTP service that rules on absentee voters' outer envelopes while their ballots stay sealed.
