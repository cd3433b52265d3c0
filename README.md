# cyclotomic

Exact roots of unity for Stet, as SPEC.md describes.
