# Settings that must agree
A CoAP server over UDP that changes a controller's interdependent settings together. SPEC.md describes it.
