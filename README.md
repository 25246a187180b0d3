# Quiz Question Calibrator

`calibrate RESPONSES KEY` estimates question difficulty and student ability together. See SPEC.md.
