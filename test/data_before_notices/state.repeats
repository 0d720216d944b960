©P¯ª*/?X¾Í{Ö½I>ƒ×¢[D°0†Õ».ª½i