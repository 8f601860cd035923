SECTION 09 97 14: REPAINTING A STEEL WATER TOWER

{note: This master shows the markup. It isn't engineering advice.}

{#1}  GENERAL

{#2}  SUMMARY

{#3}  Clean and repaint the exterior [interior: and the interior] of the
elevated water tank of the Town of [town: ____].

{note interior: The tank has to be drained for this. Ask the town whether it can be.}

{#2}  REFERENCES

{#3}  {document 29 CFR 1926.62: Lead}
{#3}  {document AWWA C652: Disinfection of Water-Storage Facilities}
{#3}  {document AWWA D102: Coating Steel Water-Storage Tanks}
{#3}  {document NSF/ANSI 61: Drinking Water System Components - Health Effects}
{#3}  {document SSPC Guide 6: Containing Surface Preparation Debris}
{#3}  {document SSPC-SP 1: Solvent Cleaning}
{#3}  {document SSPC-SP 3: Power Tool Cleaning}
{#3}  {document SSPC-SP 10: Near-White Metal Blast Cleaning}

{note lead: Answer from a laboratory's test of the old paint.}
[lead:
{#2}  LEAD IN THE EXISTING PAINT

{#3}  The existing paint contains lead. Protect workers as {cite 29 CFR 1926.62}
requires, and test all debris before it leaves the site. {requires containment}
]

{#1}  PRODUCTS

{#2}  EXTERIOR COATING

{note coating: An overcoat costs less, but only suits old paint that adheres well.}
[coating=zinc: {#3}  Provide a zinc-rich primer, an epoxy intermediate coat and a
polyurethane finish that conform to {cite AWWA D102}. Prime on the day of the
blasting in {ref blasting}. {requires preparation=blast} {removes test_patch}]
[coating=overcoat: {#3}  Provide an epoxy mastic spot primer and an acrylic finish
that are compatible with the existing paint. See {ref patch}. {requires test_patch}]

{#3}  The finish color is [color: ____].
[lettering: {#3}  Paint "[town: ____]" on two sides of the tank, in letters
[letter_height: ____] high.]

[interior:
{#2}  INTERIOR LINING

{#3}  Provide [lining=epoxy: two coats of epoxy][lining=polyurethane: one coat of
elastomeric polyurethane], certified to {cite NSF/ANSI 61}.
Then disinfect the tank as {ref disinfection} says. {requires disinfection}
]

{#1}  EXECUTION

[containment:
{#2}  CONTAINMENT

{#3}  Enclose the tower as {cite SSPC Guide 6} describes, so that no dust or
debris reaches the neighboring properties.
]

{#2}  SURFACE PREPARATION

{#3}  Remove oil and grease to {cite SSPC-SP 1}.
[preparation=blast: {#3 blasting}  Blast all exterior steel to {cite SSPC-SP 10}.
  {#4}  Work inside the enclosure. {requires containment}
    {#5}  Stop if dust escapes from it.]
[preparation=power_tool: {#3}  Clean rusted areas to {cite SSPC-SP 3}, and feather their edges.]

[test_patch:
{#2 patch}  TEST PATCH

{#3}  Coat a patch of the existing paint, let it cure, and test its adhesion before
coating the rest.
]

[disinfection:
{#2 disinfection}  DISINFECTION

{#3}  Disinfect the tank to {cite AWWA C652} before it returns to service.
]
