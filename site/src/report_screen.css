.preview { position: sticky; top: 5rem }
