# reassembly
A Stet package that splits large datagrams for narrow links, and rebuilds them from shuffled
fragments inside one fixed memory pool.
