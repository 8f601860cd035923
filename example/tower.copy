SECTION 09 97 14: REPAINTING A STEEL WATER TOWER

PART 1  GENERAL

SUMMARY

Clean and repaint the exterior of the
elevated water tank of the Town of Millbrook.

REFERENCES

  29 CFR 1926.62  Lead
  AWWA C652  Disinfection of Water-Storage Facilities
  AWWA D102  Coating Steel Water-Storage Tanks
  SSPC Guide 6  Containing Surface Preparation Debris
  SSPC-SP 1  Solvent Cleaning
  SSPC-SP 10  Near-White Metal Blast Cleaning

[lead:
LEAD IN THE EXISTING PAINT

The existing paint contains lead. Protect workers as 29 CFR 1926.62
requires, and test all debris before it leaves the site.
]

PART 2  PRODUCTS

EXTERIOR COATING

Provide a zinc-rich primer, an epoxy intermediate coat and a
polyurethane finish that conform to AWWA D102.

The finish color is sky blue.
[lettering: Paint "Millbrook" on two sides of the tank, in letters
[letter_height: ____] high.]

PART 3  EXECUTION

CONTAINMENT

Enclose the tower as SSPC Guide 6 describes, so that no dust or
debris reaches the neighboring properties.

SURFACE PREPARATION

Remove oil and grease to SSPC-SP 1.
Blast all exterior steel to SSPC-SP 10.

[disinfection:
DISINFECTION

Disinfect the tank to AWWA C652 before it returns to service.
]
