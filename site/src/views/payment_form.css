p { margin: 0; font-size: .875rem; }
