{document SSPC-SP 3: Power Tool Cleaning}
{document SSPC-SP 10: Near-White Blast Cleaning}

Clean the steel to [cleaning=blast: SSPC-SP 10][cleaning=tool: SSPC-SP 3].
Prime it with [primer=zinc: zinc {requires cleaning=blast}][primer=epoxy: epoxy].
Paint it [color: ____]. [logo: Add the town's logo on two sides.]
{note logo: Ask the town for its artwork.}
