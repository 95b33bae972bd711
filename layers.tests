fn sent_with(top: Layer) -> List<Layer> { Layer.all.filter(layer => top.includes(layer)) }

expect sent_with(:sound) == [:sound]
expect sent_with(:picture) == [:sound, :picture]
expect sent_with(:detail) == [:sound, :picture, :detail]
