# Bagging Scale Explanations

An HTTP service that matches self-checkout scans to weight changes under stored tolerances.
