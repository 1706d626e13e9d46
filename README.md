# Too Polite to Move

A puzzle game about dozing on tram passengers' shoulders and stranding them in other centuries.
