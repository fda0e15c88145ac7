// Predicts the cluster of peaks that a chemical formula gives in a mass spectrometer.
