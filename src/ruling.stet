// The rules by which developers say which crashes are one bug.
part of state

// The oldest comes first.
pub fn State.variants_matching(self, pattern: Pattern) -> List<VariantId> {
  @variants.all().keys().filter(id => pattern.matches(@outline(id)))
}
