# Model Output Tape Recall

An HTTP service that moves old weather model files onto simulated tapes, and recalls them.
