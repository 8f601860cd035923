SECTION 09 97 14: REPAINTING A STEEL WATER TOWER

PART 1  GENERAL

1.1  SUMMARY

A.  Clean and repaint the exterior of the
elevated water tank of the Town of Millbrook.

1.2  REFERENCES

A.  29 CFR 1926.62  Lead
B.  AWWA C652  Disinfection of Water-Storage Facilities
C.  AWWA D102  Coating Steel Water-Storage Tanks
D.  SSPC Guide 6  Containing Surface Preparation Debris
E.  SSPC-SP 1  Solvent Cleaning
F.  SSPC-SP 10  Near-White Metal Blast Cleaning

[lead:
1.3  LEAD IN THE EXISTING PAINT

A.  The existing paint contains lead. Protect workers as 29 CFR 1926.62
requires, and test all debris before it leaves the site.
]

PART 2  PRODUCTS

2.1  EXTERIOR COATING

A.  Provide a zinc-rich primer, an epoxy intermediate coat and a
polyurethane finish that conform to AWWA D102. Prime on the day of the
blasting in 3.2.B.

B.  The finish color is sky blue.
[lettering: C.  Paint "Millbrook" on two sides of the tank, in letters
[letter_height: ____] high.]

PART 3  EXECUTION

3.1  CONTAINMENT

A.  Enclose the tower as SSPC Guide 6 describes, so that no dust or
debris reaches the neighboring properties.

3.2  SURFACE PREPARATION

A.  Remove oil and grease to SSPC-SP 1.
B.  Blast all exterior steel to SSPC-SP 10.
  1.  Work inside the enclosure.
    a.  Stop if dust escapes from it.

[disinfection:
3.3  DISINFECTION

A.  Disinfect the tank to AWWA C652 before it returns to service.
]
