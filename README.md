# coincidences
Counts how often given series of events occur in order within a time limit, amid unrelated events,
and compares each count with what chance would suggest.
