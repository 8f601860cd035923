primer = zinc
