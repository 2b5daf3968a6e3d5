# Test Radio Airtime

An HTTP service that checks repeating radio tests against a laboratory's permitted airtime in each
frequency band. SPEC.md describes it.
