# nestcheck

A memory checker for allocators inside allocators. SPEC.md describes it, and NOTES.md has its rules.
