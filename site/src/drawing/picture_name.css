/* Spaces are kept, since two names may differ in nothing else. */
.picture-name { overflow-wrap: anywhere; white-space: pre-wrap; tab-size: 2; }
