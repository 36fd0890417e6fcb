# Calls That Use Future Answers

A relay that runs a whole chain of dependent lookups in one round trip. So far, workers can sign in.
