# Notes

## Open questions about the spec
- **Which schemes does the old module have?** The spec only says "several". It has four: Luhn, modulus 11, weights 7-3-1 and Verhoeff.
- **What is the bug?** The old module drops leading zeros before it calculates. That changes nothing in Luhn or modulus 11, but gives other check digits in 7-3-1 and Verhoeff.
- **What is "that exact number"?** Its scheme and its digits after cleaning, leading zeros included. So an exception for `0123` also covers `01-23`, which the old module couldn't tell from it, but not `00123`.
- **Should the counts of mistakes include the exceptions?** They don't, since the spec counts them "from those tables". A slip that happens to give a listed number is accepted and isn't counted.

## Rules that must always hold
1. If my issued number worked with the old module, it still works: the new scheme accepts it, or it's on the exception list.
2. An exception lets in that one number and no other.
3. A number is on the exception list only if it was issued, the old module accepted it and the new scheme doesn't.
4. Every mistake that's reported as undetected comes with two numbers that are both accepted and differ by just that mistake.
5. The counts of mistakes are exact, and no undetected mistake is left out.
6. Apart from the bug, the changeover changes no answer: a number is cleaned as it always was, and one with no leading zero has the same check digit.
