# Notes

## Open questions about the spec
- **How can a dishonest list ever help?** If apprentices propose and the matching stops as soon as
  everyone is settled, no apprentice can gain by lying (Dubins and Freedman, 1981), and there's no
  contest. So "the animals keep trading up" is read in full: after the first proposals, an animal
  also leaves its owner whenever the proposals that follow would bring it a better one. That ends in
  the stable matching that the animals like best, where a shortened or reordered list can pay.
- **Whose rankings are "those rankings"?** Both sides'. Treats learn or sway an animal's ranking or
  a classmate's. A swayed ranking is its holder's true wish from then on, and is the one scored.
- **Is "everyone" scored, animals too?** Yes, but only apprentices compete for the prize.

## Rules that must always hold
1. No apprentice or animal gets two partners.
2. By the submitted lists, no apprentice and animal both prefer each other to their final matches.
3. Nobody gets a partner whom they left off their list.
4. Classmates choose their lists without seeing mine, and from nothing but what they know.
5. The registrar prints every proposal and jilting, and they add up to the final matches.
6. Everyone is scored by their true wishes, whatever they handed in.
7. Nobody spends treats that they don't have, and a refused purchase costs nothing.
