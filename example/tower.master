SECTION 09 97 14: REPAINTING A STEEL WATER TOWER

{note: This master shows the markup. It isn't engineering advice.}

PART 1  GENERAL

SUMMARY

Clean and repaint the exterior [interior: and the interior] of the
elevated water tank of the Town of [town: ____].

{note interior: The tank has to be drained for this. Ask the town whether it can be.}

REFERENCES

  {document 29 CFR 1926.62: Lead}
  {document AWWA C652: Disinfection of Water-Storage Facilities}
  {document AWWA D102: Coating Steel Water-Storage Tanks}
  {document NSF/ANSI 61: Drinking Water System Components - Health Effects}
  {document SSPC Guide 6: Containing Surface Preparation Debris}
  {document SSPC-SP 1: Solvent Cleaning}
  {document SSPC-SP 3: Power Tool Cleaning}
  {document SSPC-SP 10: Near-White Metal Blast Cleaning}

{note lead: Answer from a laboratory's test of the old paint.}
[lead:
LEAD IN THE EXISTING PAINT

The existing paint contains lead. Protect workers as {cite 29 CFR 1926.62}
requires, and test all debris before it leaves the site. {requires containment}
]

PART 2  PRODUCTS

EXTERIOR COATING

{note coating: An overcoat costs less, but only suits old paint that adheres well.}
[coating=zinc: Provide a zinc-rich primer, an epoxy intermediate coat and a
polyurethane finish that conform to {cite AWWA D102}.
{requires preparation=blast} {removes test_patch}]
[coating=overcoat: Provide an epoxy mastic spot primer and an acrylic finish
that are compatible with the existing paint. {requires test_patch}]

The finish color is [color: ____].
[lettering: Paint "[town: ____]" on two sides of the tank, in letters
[letter_height: ____] high.]

[interior:
INTERIOR LINING

Provide [lining=epoxy: two coats of epoxy][lining=polyurethane: one coat of
elastomeric polyurethane], certified to {cite NSF/ANSI 61}. {requires disinfection}
]

PART 3  EXECUTION

[containment:
CONTAINMENT

Enclose the tower as {cite SSPC Guide 6} describes, so that no dust or
debris reaches the neighboring properties.
]

SURFACE PREPARATION

Remove oil and grease to {cite SSPC-SP 1}.
[preparation=blast: Blast all exterior steel to {cite SSPC-SP 10}. {requires containment}]
[preparation=power_tool: Clean rusted areas to {cite SSPC-SP 3}, and feather their edges.]

[test_patch:
TEST PATCH

Coat a patch of the existing paint, let it cure, and test its adhesion before
coating the rest.
]

[disinfection:
DISINFECTION

Disinfect the tank to {cite AWWA C652} before it returns to service.
]
